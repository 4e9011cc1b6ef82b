// Says what a saw has done, and moves it by buttons.
import icons { Icon }
import ./sawyer { sawyer }
import ./words

pub view Toolbar(work: sawyer) {
  live count = work.crops.size
  live many = work.subject.many

  <div class="toolbar">
    <div class="stepper">
      <button
        class="icon"
        aria-label="Fewer baskets of {@many}"
        disabled={@count == 1}
        on.click={work.step(-1)}
      >
        <Icon name={icons.minus}/>
      </button>
      <h2 aria-live="polite">"{@count.with_noun("basket", "baskets")} of {@many}"</h2>
      <button
        class="icon"
        aria-label="More baskets of {@many}"
        disabled={@count == work.table.rows.size}
        on.click={work.step(1)}
      >
        <Icon name={icons.plus}/>
      </button>
    </div>
    <p class="caption">{words.describe_cut(work.tree, work.height, work.scale, work.subject)}</p>
  </div>
}
