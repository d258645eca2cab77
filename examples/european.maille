# European 4-in-1: each ring goes through two in the line above and two in the line below.
ratio 2.9 holds 4
ratio 4.5 holds 6

size steel wire 1.2 inner 4.8

tile pair
  ring a b: steel
  link b: a east.a south.a southeast.a
end

piece sheet
  row*height pair*width
end

piece sleeve
  row*height pair*width
  join east west
end
