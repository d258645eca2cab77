# A triangle of European 4-in-1. Each `.` is an empty cell, and a `b` that would hang by one link is
# left out.
ratio 2.9 holds 4

size steel wire 1.2 inner 4.8

tile pair
  ring a: steel
  ring b: steel needs 2
  link b: a east.a south.a southeast.a
end

piece earring
  row pair*5
  row . pair*3 .
  row .*2 pair .*2
end
