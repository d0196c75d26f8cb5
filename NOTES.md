# Notes

## Open questions about the spec
- **How is a log labelled?** The spec doesn't say. Here it's by a line such as `fault: iced wire`, anywhere in the log.
- **Is a split that gains nothing still made?** Here it isn't, so a node stays a leaf unless some split has a gain above zero. A fault that only shows in two phrases together, with no sign in either alone, isn't found.
- **What if the best split would leave too small a leaf?** Here the best of the splits that respect the minimum is made.
- **Does "Arc" match "arc", and does "arc" occur in "search"?** Here a phrase matches letter for letter, capitals included, and may be part of a longer word.

## Rules that must always hold
1. A phrase's count in a log is the number of places where it occurs in the log's events, whether or not those places overlap.
2. Each split is the one with the greatest Gini gain. Equal gains go to the phrase listed first, and then to the lower threshold.
3. Every log reaches exactly one leaf, and a split's two sides together hold exactly its parent's logs.
4. No path is longer than the depth limit, and no leaf holds fewer logs than the minimum.
5. A log is either trained on or held back for the score, never both and never neither.
6. A saved tree gives the same answers as the tree that was trained, and every step of the evidence that it gives is true of the log.
