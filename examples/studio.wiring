# A small news studio.
port director
port camera-1
port camera-2
port anna
port guest loopback
port green-room listen-only

# The cameras' party line nests inside the production line.
line production
line cameras
join director production
join camera-1 cameras
join camera-2 cameras
join cameras production

# Anna and her guest are on air, and the green room follows the show.
line programme
key anna programme
key guest programme
listen green-room programme

# Anna's earpiece has the programme, and the director is cutting in.
feed anna-ear from programme to anna
key director anna-ear

# A point-to-point key.
key anna director
