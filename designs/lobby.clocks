# The lobby wall: 13 dials across and 6 down. README.md describes this format.

steps 720   # in one turn of a hand
ticks 1000  # in a second
speed 250   # steps in a second, at most
hands interchangeable

slack 4
motor 3 2 1 slack 11  # a worn gear

face HH:MM

# Where the two hands point, in degrees clockwise from twelve o'clock.
shape ─ 90 270
shape │ 0 180
shape ┌ 90 180
shape ┐ 180 270
shape └ 0 90
shape ┘ 0 270
shape ╷ 180 180
shape ╵ 0 0
shape ╯ 0 225
shape ╭ 45 180
shape ╰ 0 135
shape ╮ 180 315
shape ╱ 90 225
shape ∠ 45 90
shape · 225 225

glyphs 0 1 2 3 4 5 6 7 8 9
  ┌─┐ ·╱┐ ┌─┐ ┌─┐ ┌┐┐ ┌─┐ ┌─┐ ┌─┐ ┌─┐ ┌─┐
  │╷│ ∠┐│ └┐│ └┐│ │││ │┌┘ │┌┘ └┐│ │╷│ │╷│
  │││ ·││ ┌┘│ ┌┘│ │╵│ │└┐ │└┐ ·╯╯ ╰╵╯ │╵│
  │││ ·││ │┌┘ └┐│ └┐│ └┐│ │╷│ ╭╭· ╭╷╮ └┐│
  │╵│ ·││ │└┐ ┌┘│ ·││ ┌┘│ │╵│ ││· │╵│ ┌┘│
  └─┘ ·└┘ └─┘ └─┘ ·└┘ └─┘ └─┘ └┘· └─┘ └─┘

glyphs :
  ·
  ╷
  ╵
  ╷
  ╵
  ·

# Straight lines, each a little behind its neighbor, roll across the wall.
flourish wave
  move 5s   90 + 15 x + 6 y, 270 + 15 x + 6 y
  spin 20s  cw 2
  land 6s   cw

# The lines wind into a whirlpool, which turns one way and then unwinds.
flourish spiral
  move 5s   bearing, bearing + 180
  move 6s   bearing + 40 + 6 radius cw, bearing + 220 + 6 radius cw
  spin 10s  cw 1
  spin 10s  ccw 1
  land 6s   ccw

# Each pair of hands opens and closes like petals, in rings that spread from the middle.
flourish bloom
  move 5s   bearing - 20 radius, bearing + 20 radius
  spin 24s  cw 2, ccw 2
  land 5s

# A lattice of diamonds that keeps dissolving and forming again.
flourish lattice
  move 5s   90 x + 90 y, 180 + 90 x + 90 y
  hold 2s
  spin 16s  cw 1, ccw 1
  hold 2s
  land 8s   cw 1
