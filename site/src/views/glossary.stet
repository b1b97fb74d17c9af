import ../motion/verdict { Verdict }
import ./peaks { VerdictBadge }

pub view Glossary() {
  <section class="panel" aria-labelledby="glossary-title">
    <h2 id="glossary-title">"What the verdicts mean"</h2>
    <dl>
      for verdict in Verdict.all {
        <dt><VerdictBadge verdict={verdict}/></dt>
        <dd>{meaning(verdict)}</dd>
      }
    </dl>
  </section>
}

table meaning(verdict: Verdict) -> Str {
  :steady    => "No nearby filter moves it by over 10%, and nothing was filled, struck out or clipped. It's still only as right as the gain and the azimuth."
  :gapped    => "It would be steady, but the true peak could have come during a gap, or in what you struck out."
  :shifting  => "A nearby filter moves it by over 10%. Quote its range."
  :sensitive => "A nearby filter moves it by over 30%, so it says as much about the filter as about the ground."
  :suspect   => "The record is cut short, or a channel that feeds it has a spike or a flat top, is stuck, wraps or never changes. A spike is one count that stands far out from those around it. A stuck channel jumps to or from one count that it holds for 20 samples or more. One that wraps jumps by over half the sensor's range, as if it went past one limit and came round from the other. The peak may be false or the true one missing, however well the filters agree. The cautions at the top of the page say why."
  :clipped   => "A channel that feeds it hit the sensor's limit, even if that's struck out or trimmed off. The true peak is unknown, however well the filters agree."
}
