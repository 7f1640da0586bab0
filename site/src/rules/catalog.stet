// What the store sells, and what it charges as the season goes by. Money is in whole dollars.
import ./clock

pub table Style | title: Str   | full_price: Int {
  sandal        | "Sandal"     | 120
  espadrille    | "Espadrille" | 90
  sneaker       | "Sneaker"    | 70
  runner        | "Runner"     | 140
  loafer        | "Loafer"     | 110
  boot          | "Boot"       | 160
}

pub type ShoeSize = Int where 37 <= it <= 42
pub const sizes: List<ShoeSize> = [37, 38, 39, 40, 41, 42]

// One style in one size.
pub data Sku { style: Style, size: ShoeSize }

pub const skus: List<Sku> = Style.all.flat_map(style => sizes.map(size => Sku { style, size }))

pub fn Sku.title(self) -> Text { "{@style.title} {@size}" }

// From the morning of `day`, the style sells for this much less than its full price.
pub data Markdown { day: Int, style: Style, percent_off: Int }

pub const markdowns: List<Markdown> = [
  Markdown { day: 3, style: :sandal, percent_off: 30 },
  Markdown { day: 5, style: :espadrille, percent_off: 50 },
  Markdown { day: 6, style: :sandal, percent_off: 60 },
  Markdown { day: 8, style: :runner, percent_off: 40 },
  Markdown { day: 9, style: :sneaker, percent_off: 30 },
]

pub fn Markdown.starts(self) -> Int { clock.start_of_day(@day) }

pub fn Style.price_at(self, minute: Int) -> Int {
  latest = markdowns.last_where(markdown => markdown.style == self and markdown.starts() <= minute)
  @full_price * (100 - (latest?.percent_off else 0)) / 100
}

pub fn Style.next_markdown(self, minute: Int) -> Markdown? {
  markdowns.first_where(markdown => markdown.style == self and markdown.starts() > minute)
}
