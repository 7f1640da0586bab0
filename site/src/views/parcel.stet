import ../rules/catalog { Sku }
import ../rules/verdicts { Verdict }
import ./shoe { ShoePicture }

table look(verdict: Verdict) -> Literal {
  :credited(_)   => "credited"
  :covered(_, _) => "covered"
  :not_short     => "not-short"
}

// A box with its label on it. It's in full color only if it's credited with a shortage.
pub view ParcelBox(label: Sku, verdict: Verdict, is_faded: Bool = false) {
  <span
    class="parcel style-{label.style.name} {look(verdict)}"
    class.faded={is_faded}
    role="img"
    aria-label={label.title()}
  >
    <ShoePicture style={label.style}/>"{label.size}"
  </span>
}
