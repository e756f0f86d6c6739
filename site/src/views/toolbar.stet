// The tabs that choose a view of the books, and beside them their count and their order.
import messages
import widgets/tabs
import ../rules/catalog { Stock }
import ../rules/listing { Order }
import ./filters { OrderSelect }

table Say                       | text: Literal? {
  views                         | `Views`
  books                         | `Books`
  diagrams                      | `Cutting`
  ledger                        | `Table`
  comparison(count: Int)        | `Compare ({count})`
  count(shown: Int, total: Int) | `{shown} of {total} papers`
}

Say is translated

pub type Tab = books | diagrams | ledger | comparison

fn tab_name(tab: Tab, compared: Int) -> Text {
  match tab {
    :books => say(:books)
    :diagrams => say(:diagrams)
    :ledger => say(:ledger)
    :comparison => say(:comparison(compared))
  }
}

// The tabs are for the panel whose id is `panel`.
pub view Toolbar(panel: HtmlName, edit tab: Tab, edit order: Order, shown: Int, compared: Int) {
  <div class="toolbar">
    <tabs.Tabs
      id={panel}
      aria-label={say(:views)}
      items={Tab.all}
      selected={@tab}
      on.select={@tab = value}
    >
      view label(item) { {tab_name(item, compared)} }
    </tabs.Tabs>
    <div class="row end">
      if @tab != :comparison {
        <p class="count muted" role="status">{say(:count(shown, Stock.all.size))}</p>
      }
      if @tab != :ledger { <OrderSelect order={edit @order}/> }
    </div>
  </div>
}
