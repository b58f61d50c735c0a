# Notes

## Open questions about the spec
- **Are the experts' choices about different faults unrelated?** They're taken to be. An assumption
  that several faults share can't be tied across them, unless the faults are written as one source.
  Tying them wouldn't change the mean, but would usually widen the spread.
- **Should a simulated height be blurred by the simulation's own error,** as with Aida's kappa? The
  spec doesn't say so, and it isn't. Each height is taken as exact, and so is the tide that it has.
- **Is it rates or chances that are averaged?** Rates are, and the mean chance is the chance at the
  mean rate. That's never below the mean of the chances, and for rare events it's nearly the same.
- **What should a missing run count as?** As anything from calm water to a wave above every height.
  So each figure is given as two bounds, which are equal when nothing is missing.

## Rules that must always hold
1. The chance of exceeding a height never rises with the height.
2. Rival assumptions about one fault are never added as though both were true.
3. Every expected scenario is listed, once, as used or missing.
4. A missing run never counts as calm water: whatever it would have shown, the true figure lies
   between the bounds that are reported.
5. A rarer tsunami is never reported as lower than a commoner one.
6. The results folder never mixes the files of two runs of the command, and no input is overwritten.
