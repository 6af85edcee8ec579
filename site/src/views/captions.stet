// The label under each hanging sheet, and the button that covers it.
import shading { vec2 }
import ../engine
import ../status { Caption, Status }
import ./pinned { Pinned }

pub view Captions(status: Status) {
  for slot, caption in status.captions key slot {
    size = vec2(caption.place.across.x, caption.place.down.y) * 2
    is_kept = caption.reason is :chosen | :most_even
    <Pinned layout={status.layout} center={caption.place.center} size={size}>
      <button
        class="plain sheet"
        aria-label={
          if is_kept {
            "Let go of sheet {caption.number}"
          } else {
            "Compare sheet {caption.number}"
          }
        }
        data-tip={
          if is_kept { "Take this sheet down" } else { "Keep this sheet beside the latest" }
        }
        on.click={engine.send(if is_kept { :let_go_of_sheet } else { :keep_sheet(caption.number) })}
      ></button>
      <p class="caption" class.large={is_kept or caption.reason == :latest}>{words(caption)}</p>
    </Pinned>
  }
}

fn words(caption: Caption) -> Text {
  (short, long) = match caption.evenness {
    some(percent) => ("{percent}%", "{percent}% even")
    none => ("blank", "blank")
  }

  match caption.reason {
    :latest => "Latest: no. {caption.number}, {long}"
    :most_even => "Best: no. {caption.number}, {long}"
    :chosen => "Kept: no. {caption.number}, {long}"
    :drying => "No. {caption.number}, {short}"
    :wad(size) => "Nos. 1 to {size}"
  }
}
