// Says what a saw has done, and moves it by buttons.
import icons { Icon }
import ./links { Settings }
import ./sawyer { sawyer }
import ./sharing { ShareMenu }
import ./words

pub view Toolbar(work: sawyer, settings: Settings) {
  live count = work.crops.size
  live many = work.subject.many
  live caption = match work.growth.join {
    some(join) =>
      words.describe_join(join, work.table.row_names, work.scale, work.subject, work.measure)
    none if work.is_grown =>
      words.describe_cut(work.tree, work.height, work.scale, work.subject, work.measure)
    none => "Joining the most alike {@many}, again and again…"
  }

  <div class="toolbar">
    <div class="stepper">
      <button
        class="icon"
        aria-label="Fewer baskets of {@many}"
        disabled={@count == 1}
        on.click={work.step(-1)}
      >
        <Icon name={icons.minus}/>
      </button>
      <h2 aria-live="polite">"{@count.with_noun("basket", "baskets")} of {@many}"</h2>
      <button
        class="icon"
        aria-label="More baskets of {@many}"
        disabled={@count == work.table.rows.size}
        on.click={work.step(1)}
      >
        <Icon name={icons.plus}/>
      </button>
    </div>
    <p class="caption" class.telling={not work.is_grown}>
      {@caption}
      if work.measure == :allowing { <span class="allowance">" {words.allowance}"</span> }
    </p>
    <button
      class="ghost"
      aria-label={if work.is_grown { "Watch it grow" } else { "Skip" }}
      on.click={if work.is_grown { work.growth.play(true) } else { work.growth.finish() }}
    >
      if work.is_grown {
        <Icon name={icons.sprout}/>
        <span class="wide-only">"Watch it grow"</span>
      } else {
        <Icon name={icons.skip_forward}/>
        "Skip"
      }
    </button>
    <ShareMenu work={work} settings={settings}/>
  </div>
}
