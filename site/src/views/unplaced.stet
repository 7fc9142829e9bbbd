// The addresses that are in no packet, each with its reason.
import ../desk

pub view UnplacedList() {
  <ul class="unplaced">
    for at, it in desk.unplaced key at {
      <li><b>{it.address}</b> " " <span class="muted">{it.reason}</span></li>
    }
  </ul>
}
