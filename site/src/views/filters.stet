// The controls that narrow the catalog down and put it in order.
import messages
import widgets/range_slider { Range, Slider }
import ../rules/catalog { Stock }
import ../rules/listing { Filter, Order }
import ../rules/paper { Shade }
import ./words

table Say                          | text: Literal? {
  paper                            | `The paper`
  clear                            | `Clear filters`
  none_match                       | `No paper passes all of your filters.`
  show_all                         | `Show every paper`
  shade                            | `Shade`
  opacity                          | `Opacity`
  spine                            | `Spine thickness`
  thinnest_spine                   | `Thinnest spine`
  thickest_spine                   | `Thickest spine`
  unlimited                        | `any`
  at_least(limit: Text)            | `at least {limit}`
  at_most(limit: Text)             | `at most {limit}`
  between(least: Text, most: Text) | `{least} to {most}`
  order                            | `Order`
  cheapest                         | `Cheapest first`
  least_waste                      | `Least waste first`
  fewest_blanks                    | `Fewest blank pages first`
  thinnest                         | `Thinnest first`
  thickest                         | `Thickest first`
  most_opaque                      | `Most opaque first`
}

Say is translated

// No paper in the catalog is clearer than this, so this end of the slider means "any".
const lowest_opacity = 75

expect Stock.all.all(stock => stock.paper.opacity >= lowest_opacity)

pub view Filters(edit filter: Filter, spine_scale: Int) {
  <section tabindex="-1">
    <div class="line">
      <h2 class="eyebrow">{say(:paper)}</h2>
      if @filter != (Filter {}) {
        <button class="link" on.click={@filter = Filter {}}>{say(:clear)}</button>
      }
    </div>
    <div class="shades" role="group" aria-label={say(:shade)}>
      for shade in Shade.all {
        <button
          class="plain"
          aria-pressed={@filter.shades.has(shade)}
          on.click={@filter.toggle(shade)}
        >
          <span class="swatch shade-{shade.name}"></span>
          {words.shade_name(shade)}
        </button>
      }
    </div>
    <OpacitySlider least={edit @filter.least_opacity}/>
    <SpineSlider
      thinnest={edit @filter.thinnest}
      thickest={edit @filter.thickest}
      scale={spine_scale}
    />
  </section>
}

view OpacitySlider(edit least: Int?) {
  <div>
    <div class="line">
      {say(:opacity)}
      <output>
        if @least is some(least) { {say(:at_least("{least}%"))} } else { {say(:unlimited)} }
      </output>
    </div>
    <input
      type="range"
      aria-label={say(:opacity)}
      min={lowest_opacity}
      max="99"
      value={@least else lowest_opacity}
      on.input={@least = limit_unless_at(value, lowest_opacity)}
    />
  </div>
}

// The scale changes with the book. A thumb at its end of the track sets no limit, so that making
// the book longer doesn't hide any paper that nobody had ruled out.
view SpineSlider(edit thinnest: Int?, edit thickest: Int?, scale: Int) {
  live placed = Range { low: min(@thinnest else 0, scale), high: min(@thickest else scale, scale) }
  var thumbs = Range { low: 0, high: scale }

  task follow_filter {
    restart on @placed

    @thumbs = @placed
  }

  // A limit may lie beyond the track, so only a thumb that has moved says where its limit is.
  fn set_limits() {
    if @thumbs.low != @placed.low { @thinnest = limit_unless_at(@thumbs.low, 0) }
    if @thumbs.high != @placed.high { @thickest = limit_unless_at(@thumbs.high, scale) }
  }

  <div>
    <div class="line">{say(:spine)}<output>{describe_limits(@thinnest, @thickest)}</output></div>
    <Slider
      aria-label={say(:spine)}
      low_label={say(:thinnest_spine)}
      high_label={say(:thickest_spine)}
      max={scale}
      value={edit @thumbs}
      on.input={set_limits()}
    />
  </div>
}

fn limit_unless_at(position: Int, end: Int) -> Int? {
  if position == end { none } else { position }
}

fn describe_limits(thinnest: Int?, thickest: Int?) -> Text {
  match (thinnest.map(words.millimeters), thickest.map(words.millimeters)) {
    (some(least), some(most)) => say(:between(least, most))
    (some(least), none) => say(:at_least(least))
    (none, some(most)) => say(:at_most(most))
    (none, none) => say(:unlimited)
  }
}

pub view NoMatch(edit filter: Filter) {
  <div class="empty">
    <p>{say(:none_match)}</p>
    <button on.click={@filter = Filter {}}>{say(:show_all)}</button>
  </div>
}

pub view OrderSelect(edit order: Order) {
  <select aria-label={say(:order)} value={edit @order}>
    for choice in Order.all {
      <option value={choice.name}>{say(order_name(choice))}</option>
    }
  </select>
}

table order_name(order: Order) -> Say {
  :cheapest      => :cheapest
  :least_waste   => :least_waste
  :fewest_blanks => :fewest_blanks
  :thinnest      => :thinnest
  :thickest      => :thickest
  :most_opaque   => :most_opaque
}
