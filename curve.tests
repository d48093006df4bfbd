const ramp = Curve { points: [Point { x: 0, y: 10 }, Point { x: 4, y: 20 }, Point { x: 6, y: 80 }] }

expect ramp.points.all(point => ramp.at(point.x) == point.y)
expect ramp.at(1) == 12 and ramp.at(5) == 50
expect ramp.at(-1) == 10 and ramp.at(7) == 80

expect Curve.through(ramp.points) == ramp
expect Curve.through([Point { x: 0, y: 1 }]) is none
expect Curve.through([Point { x: 0, y: 1 }, Point { x: 0, y: 2 }]) is none
expect Curve.through([Point { x: 0, y: 1 }, Point { x: 1, y: 0 }]) is none
expect Curve.through([Point { x: 0, y: 1 }, Point { x: 2, y: 2 }]) is none
expect Curve.through([Point { x: 0, y: 1 }, Point { x: 2, y: 3 }]) is not none
