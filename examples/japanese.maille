# Japanese 4-in-1 as a checkerboard: large rings lie flat, and small ones stand between them.
# A small ring needs both of its large ones, so none is left hanging at an edge.
ratio 2.5 holds 2
ratio 4.0 holds 4

size black wire 1.2 inner 6.0
size brass wire 1.2 inner 6.0
size small wire 1.0 inner 3.0

tile dark
  ring hub: black
  ring right down: small needs 2
  link right: hub east.hub
  link down: hub south.hub
end

tile light
  ring hub: brass
  ring right down: small needs 2
  link right: hub east.hub
  link down: hub south.hub
end

tile check
  row dark light
  row light dark
end

piece coaster
  row*height check*width
end

piece cuff
  row dark*24
  row*2 check*12
  row dark*24
  join east west
end
