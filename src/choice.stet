// The brief's rules for one spot, as words for claims. None of this is built.
import ./camera { Camera }
import ./depth
import ./photo { Photo }
import ./picture { Color }
import ./tree { Tree }
import ./view { Glimpse }

// Where a spot got its color: the photo's number, its view of the spot, and what it has there.
pub data Sighting { photo: Size, glimpse: Glimpse, color: Color }

// Any photo has more than this.
pub const no_detail = F32(-1)

pub spec fn detail_of(sighting: Sighting?) -> F32 {
  if sighting is some(seen) { seen.glimpse.detail } else { no_detail }
}

// The glimpse passed the depth test in its own pixel, and the color is that same pixel's.
pub spec fn Sighting.is_usable(self, tree: Tree, lens: Camera, photo: Photo) -> Bool {
  depth.is_verdict(tree, lens, @glimpse, true)
    and photo.has(@glimpse.column, @glimpse.row, @color)
    and @color.alpha == 255
}

// The glimpse failed the depth test, or its pixel is masked out.
pub spec fn is_blocked(glimpse: Glimpse, tree: Tree, lens: Camera, photo: Photo) -> Bool {
  depth.is_verdict(tree, lens, glimpse, false) or any color: Color {
    photo.has(glimpse.column, glimpse.row, color) and color.alpha != 255
  }
}
