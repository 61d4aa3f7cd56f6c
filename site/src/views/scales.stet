// What weighs with someone, for queuing and against.
import ../rules/grounds { Grounds }
import ../words/phrases { signed }
import ../words/reasons { Reason, reasons }

pub view Scales(grounds: Grounds) {
  live all = reasons(grounds)
  live tilt = grounds.balance().clamp(-4, 4) * -3

  <div class="scales">
    <svg viewBox="0 0 300 44" aria-hidden="true">
      <path class="stand" d="M150 20 l11 22 h-22 Z"/>
      <g class="beam" style.rotate="{@tilt}deg">
        <path d="M78 20 H222"/>
        <circle class="for" cx="78" cy="20" r="7"/>
        <circle class="against" cx="222" cy="20" r="7"/>
      </g>
    </svg>
    <Pan class="for" title="For queuing" weights={@all.filter(reason => reason.weight > 0)}/>
    <Pan class="against" title="Against" weights={@all.filter(reason => reason.weight < 0)}/>
    <p class="balance">
      "On balance " <b>{signed(grounds.balance())}</b>
      if grounds.favour_queuing() { ", enough to queue" } else { ", not enough to queue" }
    </p>
  </div>
}

view Pan(title: Str, weights: [Reason], ...div) {
  <div ...>
    <h3>{title}</h3>
    <ul>
      for i, reason in weights key i {
        <li><span>"{reason.label} "</span><b>{signed(reason.weight)}</b></li>
      }
      if weights.is_empty() { <li class="muted">"Nothing"</li> }
    </ul>
  </div>
}
