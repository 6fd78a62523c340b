# Notes

## Open questions about the spec
- **Who reports traffic?** The spec pairs periods by traffic, but names no source for it. Here
  technicians post counts. It isn't guessed from the reference meter, since that would pair away the
  very drops that the reference is there to show.
- **How similar is "similar", and what weather spoils a reading?** The spec gives no figures. Those
  in README.md are our choice, and an acoustician should check them against the agency's standard.
- **How do many pairs make one reduction?** Agencies often take the plain mean of each pair's
  decibels. The spec says that decibels are averaged as energy, so we do that, and loud periods count
  for more. Each pair is corrected by the reference first, or rule 3 wouldn't hold.
- **What may residents see?** A yard's levels show when someone is home, so residents get only the
  reductions, though for every yard in the study. Nothing is public.

## Rules that must always hold
1. Decibels are averaged as sound energy, so splitting a period never changes its result beyond
   rounding.
2. Used, excluded and missing seconds add up exactly to the period.
3. A drop heard equally at the reference meter is never credited to the wall.
4. A lawn mower, rain or strong wind that was reported never counts as road noise.
5. Only periods with similar wind and traffic are compared, and none is counted twice.
6. A level that a meter was told is saved is never lost, changed or counted twice.
7. Nobody sees or changes a study beyond what its engineer allowed them.
