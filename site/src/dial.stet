// The spin gauge. Its green part is what the ship will take.
import ./words { rpm, tenths }

const fastest_shown = 200

// `next` is the spin that letting go now would give.
pub view Dial(spin: Int, limit: Int, is_over: Bool, next: Int) {
  <div class="dial" class.over={is_over}>
    <svg viewBox="-100 -100 200 112" aria-hidden="true">
      <path class="track" d="M -84 0 A 84 84 0 0 1 84 0"/>
      <path
        class="safe"
        d="M -84 0 A 84 84 0 0 1 84 0"
        pathLength="180"
        stroke-dasharray="{degrees(limit)} 180"
      />
      <path class="next" d="M -98 0 L -66 0" style.rotate="{degrees(next)}deg"/>
      <path class="needle" d="M -96 0 L -66 -7 L -66 7 Z" style.rotate="{degrees(spin)}deg"/>
    </svg>
    <p id="spin"><b>{tenths(spin)}</b>" rpm"</p>
    <p id="limit">
      if is_over { "Over" } else { "Within" }" the {rpm(limit)} limit"
    </p>
  </div>
}

fn degrees(spin: Int) -> F64 { F64(min(spin, fastest_shown) * 180) / F64(fastest_shown) }
