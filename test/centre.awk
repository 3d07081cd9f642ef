# Prints the wiring of a large broadcast centre: 4,000 ports, 500 lines nested in four productions,
# 2,000 point-to-point keys and 200 feeds that are being cut into. With `-v presses=N`, it prints N
# more key presses for that wiring instead. With `-v cues=N`, it prints N keys to lines and feeds
# instead, and releases each once ten more have been pressed.

# awk's own rand() differs from one awk to the next.
function below(n) {
  state = state * 48271 % 2147483647
  return state % n
}

function port(i) { return roles[i % 7 + 1] "-" sprintf("%04d", i) }
function line(i) { return productions[i % 4 + 1] "-line-" sprintf("%03d", i) }
function any_port() { return port(below(4000)) }

BEGIN {
  split("camera sound floor vision graphics replay producer", roles)
  split("studio gallery truck news", productions)
  state = presses + 1
  for (i = 0; i < presses; i++) print "key", any_port(), any_port()
  for (i = 0; cues && i < cues + 10; i++) {
    held[i] = port(i % 4000) " " (below(2) ? line(below(500)) : "ifb-feed-" below(200))
    if (i < cues) print "key", held[i]
    if (i >= 10) print "release", held[i - 10]
  }

  if (presses || cues) exit

  for (i = 0; i < 4000; i++) {
    print "port", port(i) (below(10) ? "" : " listen-only") (below(20) ? "" : " loopback")
  }

  for (i = 0; i < 500; i++) {
    print "line", line(i)
    if (i >= 4) print (below(10) ? "join" : "listen"), line(i), line(i % 4 + 4 * below(int(i / 4)))
  }

  for (i = 0; i < 4000; i++) {
    first = below(500)
    print "join", port(i), line(first)
    if (!below(4)) print "join", port(i), line(first % 4 + 4 * below(125))
  }

  for (i = 0; i < 2000; i++) print "key", any_port(), any_port()
  for (i = 0; i < 200; i++) {
    print "feed ifb-feed-" i, "from", line(below(500)), "to", any_port()
    print "key", any_port(), "ifb-feed-" i
  }
}
