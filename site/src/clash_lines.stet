// Who is double-booked on a deadline's day, and by what.
import icons { Icon }
import ../../src/clashes { Warning }

pub view ClashLines(warnings: [Warning]) {
  <ul class="clashes tone-clash">
    for warning in warnings {
      unnamed = warning.count - warning.named.size
      <li class="with-icon">
        <Icon name={icons.calendar_clock}/>
        <div>
          <p>
            "{warning.name} has {warning.count.with_noun("other deadline", "other deadlines")} that day"
          </p>
          <ul>
            for other in warning.named key other.id {
              <li>
                "“{other.entry.title}” in " <a href="/cases/{other.case_id}">{other.case_title}</a>
              </li>
            }
            if unnamed > 0 { <li>"and {unnamed.with_commas()} more"</li> }
          </ul>
        </div>
      </li>
    }
  </ul>
}
