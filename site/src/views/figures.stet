// The four figures that say how her dock is doing against oldest-first.
import ../rules/clock
import ../session
import ./words

pub view Figures() {
  live yours = session.score
  live oldest = session.oldest_first_score

  <dl class="figures">
    <Figure
      title="Sales recovered"
      text={words.dollars(@yours.recovered_dollars)}
      gap={words.dollars((@yours.recovered_dollars - @oldest.recovered_dollars).abs())}
      lead={@yours.recovered_dollars - @oldest.recovered_dollars}
      better="more"
      worse="less"
    />
    <Count title="Orders missed" yours={@yours.orders_missed} oldest={@oldest.orders_missed}/>
    <Figure
      title="Average refund wait"
      text={clock.span(@yours.average_wait)}
      gap={clock.span((@oldest.average_wait - @yours.average_wait).abs())}
      lead={@oldest.average_wait - @yours.average_wait}
      better="shorter"
      worse="longer"
    />
    <Count title="Late refunds" yours={@yours.late_refunds} oldest={@oldest.late_refunds}/>
  </dl>
}

// A count of something that it's better to have fewer of.
view Count(title: Str, yours: Int, oldest: Int) {
  <Figure
    title={title}
    text="{yours}"
    gap="{(oldest - yours).abs()}"
    lead={oldest - yours}
    better="fewer"
    worse="more"
  />
}

// `lead` is positive when her dock is doing better, and `gap` is its size in words.
view Figure(title: Str, text: Str, gap: Str, lead: Int, better: Str, worse: Str) {
  <div class="panel">
    <dt>{title}</dt>
    <dd class="figure">{text}</dd>
    <dd class="versus">
      if lead == 0 {
        "Same as oldest-first"
      } else {
        <b class.success={lead > 0} class.danger={lead < 0}>
          "{gap} {if lead > 0 { better } else { worse }}"
        </b>
        " than oldest-first"
      }
    </dd>
  </div>
}
