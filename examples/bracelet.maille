# A 2-in-2 chain in two metals, with one larger ring at each end for the clasp.
ratio 2.5 holds 2
ratio 3.2 holds 4

size silver wire 1.0 inner 3.5
size gold   wire 1.0 inner 3.5
size loop   wire 1.2 inner 5.0

tile first
  ring a: loop
  link a: east.s1 east.s2
end

tile unit
  ring s1 s2: silver
  ring g1 g2: gold
  link s1 s2: g1 g2
  link g1 g2: east.s1 east.s2
end

# The last unit reaches for s1 and s2, so the end has to have them.
tile last
  ring s1 s2: silver
  ring a: loop
  link a: s1 s2
end

piece bracelet
  row first unit*width last
end

piece bangle
  row unit*width
  join east west
end
