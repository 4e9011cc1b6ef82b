// The baskets' labels: a short tag on each in the picture, and a card with the figures behind it.
import ./harvest { Crop }
import ./kinship
import ./labels { Tally, Trait }
import ./ratings { Scale }
import ./sawyer { sawyer }
import ./scene { Scene }
import ./spines
import ./words

// How much of a title a tag has room for: `usual` letters, and `sure` of even the widest.
data Fit { usual: Int, sure: Int }

// The sizes are those in cards.css. The padding and a mark take some of the room, and so does the
// ellipsis of a title that's cut. A narrow tag has two lines for each title.
fn fit_of(room: F64, is_narrow: Bool) -> Fit {
  (font_size, padding, lines) = if is_narrow { (10.0, 4.0, 2.0) } else { (15.0, 16.0, 1.0) }
  ems = (room - padding) / font_size
  Fit {
    usual: ((lines * ems - 1.1) / 0.58).to_int_clamped(8, 1000),
    sure: (ems - 2.1).to_int_clamped(0, 1000),
  }
}

// Has room for the favorite, and the strongest like and dislike among the other books.
pub view Tag(crop: Crop, best: Trait, work: sawyer, layout: Scene) {
  live room = F64(crop.names.size) * layout.frame.slot - 3.0
  live is_narrow = @room < 120.0
  live fit = fit_of(@room, @is_narrow)
  live titles = work.table.column_names

  <ul
    class="tag"
    class.narrow={@is_narrow}
    aria-hidden="true"
    style.left="{(layout.frame.edge(crop.basket.start) + layout.frame.edge(crop.basket.end())) / 2.0}px"
    style.top="{layout.rim() + 30.0}px"
    style.max-width="{@room}px"
  >
    <TagLine class="favorite" book={best.book} titles={@titles} fit={@fit}/>
    if labels.strongest_besides(crop.label.higher, best) is some(found) {
      <TagLine class="higher" book={found.book} titles={@titles} fit={@fit}/>
    }
    if labels.strongest_besides(crop.label.lower, best) is some(found) {
      <TagLine class="lower" book={found.book} titles={@titles} fit={@fit}/>
    }
  </ul>
}

// The styles cut a title wherever its room ends. If that might leave it reading like another, it's
// shortened as a spine is, and the styles show all of what's left.
view TagLine(book: Int, titles: [Text], fit: Fit, ...li) {
  live has_lookalike = spines.has_lookalike(titles, book, fit.sure)
  live title = if @has_lookalike { spines.shorten(titles, fit.usual)[book] } else { titles[book] }

  <li class.shortened={@has_lookalike} ...><span>{@title}</span></li>
}

pub view Cards(work: sawyer) {
  <section class="cards" aria-label="Baskets of {work.subject.many}">
    for crop in work.crops { <Card crop={crop} work={work}/> }
  </section>
}

view Card(crop: Crop, work: sawyer) {
  live is_stranger = work.measure == :allowing
    and crop.basket.members is [member]
    and kinship.has_no_offset(work.table, member)

  <article class="crop-card" style.--fruit={crop.color()}>
    <header>
      <h3>{crop.title()}</h3>
      <small>{crop.names.size.with_noun(work.subject.one, work.subject.many)}</small>
    </header>
    <ul class="names">
      for i, name in crop.names key name {
        <li>
          <button class="plain chip" on.click={work.pick(crop.basket.members[i])}>{name}</button>
        </li>
      }
    </ul>
    if crop.label.favorite is some(best) { <Favorite best={best} work={work}/> }
    <Traits traits={crop.label.higher} is_higher={true} work={work}/>
    <Traits traits={crop.label.lower} is_higher={false} work={work}/>
    if @is_stranger {
      <p class="muted">{words.too_few_in_common}</p>
    } else if not crop.label.sets_apart() {
      <p class="muted">
        {words.explain_no_label(crop.names.size, work.table.rows.size, work.subject)}
      </p>
    }
  </article>
}

view Favorite(best: Trait, work: sawyer) {
  <div class="best">
    <h4 class="favorite">{work.subject.favorite}</h4>
    <div>
      <b>{work.table.column_names[best.book]}</b>
      <small>", {average(best.inside)} from {best.inside.raters} here"</small>
    </div>
  </div>
}

view Traits(traits: [Trait], is_higher: Bool, work: sawyer) {
  if traits.is_empty() { return }

  <div class="traits" class.liked={is_higher}>
    <h4 class={if is_higher { "higher" } else { "lower" }}>
      {if is_higher { work.subject.higher } else { work.subject.lower }}
    </h4>
    <ul>
      for found in traits key found.book {
        <li>
          <b>{work.table.column_names[found.book]}</b>
          <Comparison found={found} scale={work.scale}/>
          <small>
            "{average(found.inside)} from {found.inside.raters} here, {average(found.outside)} elsewhere"
          </small>
        </li>
      }
    </ul>
  </div>
}

fn average(tally: Tally) -> Text { words.average(tally.total, tally.raters) }

// The two averages on the club's scale. The basket's has its color, and the others' is hollow.
view Comparison(found: Trait, scale: Scale) {
  live here = 6.0 + 60.0 * scale.fraction(found.inside.average())
  live elsewhere = 6.0 + 60.0 * scale.fraction(found.outside.average())

  <svg viewBox="0 0 72 12" aria-hidden="true">
    <path class="scale" d="M 6 6 H 66"/>
    <path class="span" d="M {@elsewhere} 6 H {@here}"/>
    <circle class="elsewhere" cx={@elsewhere} cy="6" r="3"/>
    <circle class="here" cx={@here} cy="6" r="5"/>
  </svg>
}
