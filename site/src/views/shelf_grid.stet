// What's on sale in each style and size, and which sizes are short.
import fields
import extra/data_table
import ../rules/catalog { ShoeSize, Sku, Style, sizes }
import ../rules/shortages
import ../session
import ./shoe { ShoePicture }
import ./words

data StyleRow { style: Style }
StyleRow is fields.Fields

pub view ShelfGrid() {
  live columns = [data_table.column("style", "Style", sortable: false)]
    + sizes.map(size => data_table.column("{size}", "{size}", has_data: false))
  live table =
    data_table.table(Style.all.map(style => StyleRow { style }), row => row.style.name, @columns)

  <section class="panel shelf" aria-labelledby="shelf-title">
    <header>
      <h2 id="shelf-title">"On the shelf"</h2>
      <p>"Against two days of orders. Press a size to find it in the cages."</p>
    </header>
    <data_table.Table table={@table} label="Pairs on sale" cards={false}>
      view cell(row, field) {
        if sizes.first_where(size => "{size}" == field) is some(size) {
          <SizeCell sku={Sku { style: row.style, size }}/>
        } else {
          <StyleCell style={row.style}/>
        }
      }
    </data_table.Table>
  </section>
}

view StyleCell(style: Style) {
  <div class="style" data-style={style.name}>
    <ShoePicture style={style}/>
    <div>
      <b>"{style.title} {words.dollars(style.price_at(session.now))}"</b>
      if style.next_markdown(session.now) is some(markdown) {
        <small>"{words.dollars(style.price_at(markdown.starts()))} from day {markdown.day}"</small>
      }
    </div>
  </div>
}

view SizeCell(sku: Sku) {
  live on_sale = session.dock.shelf.on_sale(sku)
  live expected = shortages.expected_orders(session.dock.forecast, sku, session.now)
  live short = session.shortages.of(sku)
  live summary = "{sku.title()}: {@on_sale} on sale, {session.dock.in_hand(sku)} in workers' hands, {@expected} expected to sell"

  <button
    class="plain size"
    class.short={@short > 0}
    class.sold-out={@on_sale == 0}
    data-sku="{sku.style.name}-{sku.size}"
    aria-label={@summary}
    data-tip={@summary}
    aria-pressed={session.sought == sku}
    on.click={session.toggle_sought(sku)}
  >
    <b>"{@on_sale}"</b>
    if @short > 0 { <small>"{@short} short"</small> }
  </button>
}
