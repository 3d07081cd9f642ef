# Given the centre's wiring and `-v moves=N`, prints N moves of its ports, each to a line of another
# production, so that most change what thousands of ports hear.
BEGIN { line_count = 0 }
$1 == "line" { lines[line_count] = $2; number[$2] = line_count++ }
$1 == "port" { ports[port_count++] = $2 }
$1 == "join" { line_of[$2] = $3 }

END {
  for (i = 0; i < moves; i++) {
    port = ports[i * 7 % port_count]
    to = lines[(number[line_of[port]] + 1 + 4 * i) % line_count]
    print "move", port, line_of[port], to
    line_of[port] = to
  }
}
