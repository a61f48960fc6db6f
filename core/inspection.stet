// Gathers what one call has worked out about a shot, for the scan and the preview to share.

import ./bands { Bands }
import ./blocks { Blocks }
import ./empty_booth { EmptyBooth }
import ./faults { Levels }
import ./judge { Comparison, EmptyPicture, Judge }
import ./layout { Layout }
import ./light
import ./photo { Photo }
import ./rules { Scene }

pub type Inspection {
  pub readonly photo: Photo,
  pub readonly layout: Layout,
  pub readonly bands: Bands,
  pub readonly judge: Judge,
}
  claim @layout.width == @photo.width and @layout.height == @photo.height
  claim @bands.are_for(@photo) and @judge.covers(@bands.pixels)

// If there's an empty picture, this reads the wall in both pictures to measure the light.
pub fn Inspection.new(
  photo: Photo,
  empty: EmptyBooth?,
  layout: Layout,
  bands: Bands,
  levels: Levels,
) -> Inspection {
  proved require layout.width == photo.width, layout.height == photo.height, bands.are_for(photo)
  proved require if empty is some(booth) { booth.photo.rgb.size == photo.rgb.size } else { true }

  booth = empty
    else return Inspection { photo, layout, bands, judge: Judge { levels, empty: none } }
  comparison = Comparison {
    shadow_percent: booth.shadow_percent,
    unfilled_level: booth.unfilled_level,
    light: light.measure(photo, booth.photo.rgb, bands, layout, booth.shadow_percent),
  }

  picture = EmptyPicture { blocks: Blocks.new(booth.photo.rgb), comparison }
  Inspection { photo, layout, bands, judge: Judge { levels, empty: picture } }
}

pub spec fn Inspection.scene(self) -> Scene {
  Scene { regions: @layout.all_regions(), view: @judge.view_of(@photo.rgb) }
}
