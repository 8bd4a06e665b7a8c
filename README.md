# rail-survey

Turns plumb-line measurements of an elevator shaft into rail positions, car clearances and bracket
shims.
