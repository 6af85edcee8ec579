// The label under each hanging sheet, and the button that covers it.
import shading { vec2 }
import ../changes { send }
import ../status { Caption, Reason, Status }
import ./pinned { Pinned }

pub view Captions(status: Status) {
  for slot, caption in status.captions key slot {
    size = vec2(caption.place.across.x, caption.place.down.y) * 2
    is_kept = caption.reason is :chosen | :best
    is_large = is_kept or caption.reason == :latest
    <Pinned class="hung" layout={status.layout} center={caption.place.center} size={size}>
      <button
        class="plain sheet"
        aria-label={
          if is_kept {
            "Let go of sheet {caption.number}"
          } else {
            "Compare sheet {caption.number}"
          }
        }
        data-tip={
          if is_kept { "Take this sheet down" } else { "Keep this sheet beside the latest" }
        }
        on.click={send(if is_kept { :let_go_of_sheet } else { :keep_sheet(caption.number) })}
      ></button>
      <p class="caption" class.large={is_large}>
        {name(caption.reason)}
        <span class="number">"{number(caption)}, "</span>
        <span class="score">
          match caption.evenness {
            some(percent) => {
              "{percent}%"
              if is_large { <span class="even">" even"</span> }
            }
            none => "blank"
          }
        </span>
      </p>
      if caption.is_pale { <span class="pale" class.large={is_large}>"Pale"</span> }
    </Pinned>
  }
}

table name(reason: Reason) -> Str {
  :latest => "Latest: "
  :best   => "Best: "
  :chosen => "Kept: "
  else    => ""
}

// A wad's score is that of its top sheet, which is the last of those named.
fn number(caption: Caption) -> Text {
  match caption.reason {
    :latest | :best | :chosen => "no. {caption.number}"
    :drying => "No. {caption.number}"
    :wad(size) => "Nos. 1 to {size}"
  }
}
