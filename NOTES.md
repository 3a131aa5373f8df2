# Notes

## Open questions
The spec is a short brief, so these were decided without the owner.
- **Which files come in?** An OBJ model, a CSV of camera poses, and JPEG or PNG photos.
- **Are the photos free of lens distortion?** They're taken to be, with the optical axis through
  the middle of the picture. Raw wide-angle photos have to be undistorted first.
- **How poor may a view be and still count?** The spec gives no least detail, so even a distant
  photo counts as having seen a spot.

## Rules that must always hold
1. A spot never takes its color from a camera that faces its back.
2. A spot never takes its color from a camera whose view of it is obstructed.
3. Among the usable photos of a spot, the most detailed one wins.
4. The seen and unseen pixels add up exactly to the mapped surface.
5. Every unseen spot is marked, and I'm never told that the blade is covered while one is left.
6. Only one photo is in memory at a time.
7. A run never overwrites my model, my camera list or a photo.
