{"entries":{"doorstep":{
  "lifted":[{"column":0,"row":2},{"column":3,"row":1}],
  "marks":[
    {"symmetry":{"mirror":{"upright":25}},"at":{"x":12,"y":7}},
    {"symmetry":{"mirror":{"level":15}},"at":{"x":1,"y":7}},
    {"symmetry":{"mirror":{"falling":-4}},"at":{"x":6,"y":2}},
    {"symmetry":{"mirror":{"rising":9}},"at":{"x":6,"y":2}},
    {"symmetry":{"half_turn":{"x":9,"y":4}},"at":{"x":4,"y":2}},
    {"symmetry":{"quarter_turn":{"x":41,"y":25}},"at":{"x":20,"y":12}},
    {"symmetry":{"repeat":[-7,4]},"at":{"x":9,"y":2}}
  ],
  "had_hint":true,
  "best":2
}}}
