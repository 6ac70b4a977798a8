// Shows where a resistance falls against the band that suits the cable's length.
import ../rules/limits { Band, Limits, Ohms }
import ../rules/wording

pub view Gauge(limits: Limits, ohms: Ohms?) {
  <div class="gauge">
    <div class="scale is-accepted" aria-hidden="true">
      if ohms is some(known) {
        <span class="needle" style.left="{needle_percent(limits.band(), known)}%"></span>
      }
    </div>
    <small>{wording.band(limits)}</small>
  </div>
}

// The band is the middle half of the scale, and the needle stops at either end.
fn needle_percent(band: Band, ohms: Ohms) -> Int {
  width = max(1, band.high.units - band.low.units)
  (25 + (ohms.units - band.low.units) * 50 / width).clamp(0, 100)
}

test "the needle is over the band just when the reading is in it" {
  band = Band { low: 8, high: 12 }
  readings: List<Ohms> = [0, 7, 8, 10, 12, 900]
  expect readings.map(ohms => needle_percent(band, ohms)) == [0, 13, 25, 50, 75, 100]
}
