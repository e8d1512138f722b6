# Notes

## Open questions about the spec
- **How far off the wind is still "downwind"?** Here, 45 degrees to either side.
- **What happens at the edge of the neighborhood?** The wind turns, and the reader is told so, before
  the string is cut. The kite never leaves before dusk.
- **How strongly are earlier choices favored?** Completely. If a scene that hasn't played today can
  continue one, on any roof downwind, then such a scene plays.
- **Which households has the reader "met"?** Those of everyone who had a role in a scene that was
  shown, even if they were visiting another roof.

## Rules that must always hold
1. Nobody plays two roles in a scene, and everyone in it is on that roof and fits their role.
2. The kite only travels downwind, and it starts from the roof where I last had it.
3. Whoever catches the kite is who I play, for one decision, and the choice that I type is the one
   that happens.
4. If the story can pick up something that I set in motion, it does.
5. The epilogue mentions each of my decisions once, and none that I didn't make.
6. The epilogue visits every household that I met, and no other.
7. The story never gets stuck before dusk.
