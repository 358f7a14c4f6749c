THE SITE      All figures are in millimetres. Heights share one zero.
  d y i       Enter the door, the yard's size, or the limits
  g o         Add a ground height, or an obstacle
THE RAMP      It's drawn from the door down. A piece moves with the one above.
  s           Suggest a ramp that passes, below the selected landing or else
              afresh. Press it again for the next. Esc cancels a long search
  l r         Add a landing or a run below the selected piece
  t           Turn it: right, back (on either side), left, or straight on
  f           Fold a run in half around a new landing
  m           Mirror the ramp, from this piece down
  w n         Make it wider, or narrower
ANYTHING
  Tab         Select the next item, or with Shift the one before
  ←↑↓→        Move it 100, with Shift 10, or with Ctrl 1000. It's a piece's far
              end that moves, so the arrows stretch it or slide it
  Enter       Type its exact figures
  x u U       Remove it, undo, redo
  + -         Zoom the plan in on it, or out
  p           List the problems, the handrail lengths and the post heights.
              There, i switches the lists between millimetres and inches
THE PLAN
  ░ landing   >>> run, pointing downhill   # obstacle   •20 ground height
  D door      /// the door's sweep         ↻ room to turn, or else TIGHT
