// A card for each basket, with its members, its label and the figures behind that.
import ./harvest { Crop }
import ./kinship
import ./labels { Tally, Trait }
import ./ratings { Scale }
import ./sawyer { sawyer }
import ./words

pub view Cards(work: sawyer) {
  <section class="cards" aria-label="Baskets of {work.subject.many}">
    for crop in work.crops { <Card crop={crop} work={work}/> }
  </section>
}

view Card(crop: Crop, work: sawyer) {
  live is_stranger = work.measure == :allowing
    and crop.basket.members is [member]
    and kinship.has_no_offset(work.table, member)

  <article class="crop-card" style.--fruit={crop.color()}>
    <header>
      <h3>{crop.title()}</h3>
      <small>{crop.names.size.with_noun(work.subject.one, work.subject.many)}</small>
    </header>
    <ul class="names">
      for i, name in crop.names key name {
        <li>
          <button class="plain chip" on.click={work.pick(crop.basket.members[i])}>{name}</button>
        </li>
      }
    </ul>
    if crop.label.favorite is some(best) { <Favorite best={best} work={work}/> }
    <Traits traits={crop.label.higher} is_higher={true} work={work}/>
    <Traits traits={crop.label.lower} is_higher={false} work={work}/>
    if @is_stranger {
      <p class="muted">{words.too_few_in_common}</p>
    } else if not crop.label.sets_apart() {
      <p class="muted">
        {words.explain_no_label(crop.names.size, work.table.rows.size, work.subject)}
      </p>
    }
  </article>
}

view Favorite(best: Trait, work: sawyer) {
  <div class="best">
    <h4 class="favorite">{work.subject.favorite}</h4>
    <div>
      <b>{work.table.column_names[best.book]}</b>
      <small>", {average(best.inside)} from {best.inside.raters} here"</small>
    </div>
  </div>
}

view Traits(traits: [Trait], is_higher: Bool, work: sawyer) {
  if traits.is_empty() { return }

  <div class="traits" class.liked={is_higher}>
    <h4 class={if is_higher { "higher" } else { "lower" }}>
      {if is_higher { work.subject.higher } else { work.subject.lower }}
    </h4>
    <ul>
      for found in traits key found.book {
        <li>
          <b>{work.table.column_names[found.book]}</b>
          <Comparison found={found} scale={work.scale}/>
          <small>
            "{average(found.inside)} from {found.inside.raters} here, {average(found.outside)} elsewhere"
          </small>
        </li>
      }
    </ul>
  </div>
}

fn average(tally: Tally) -> Text { words.average(tally.total, tally.raters) }

// The two averages on the club's scale. The basket's has its color, and the others' is hollow.
view Comparison(found: Trait, scale: Scale) {
  live here = 6.0 + 60.0 * scale.fraction(found.inside.average())
  live elsewhere = 6.0 + 60.0 * scale.fraction(found.outside.average())

  <svg viewBox="0 0 72 12" aria-hidden="true">
    <path class="scale" d="M 6 6 H 66"/>
    <path class="span" d="M {@elsewhere} 6 H {@here}"/>
    <circle class="elsewhere" cx={@elsewhere} cy="6" r="3"/>
    <circle class="here" cx={@here} cy="6" r="5"/>
  </svg>
}
