// What the first screen says until there are rules.
pub view GettingStarted(is_secretary: Bool) {
  <div class="card stack">
    <h2>"There are no signing rules yet"</h2>
    if is_secretary {
      <ol>
        <li>
          <a href="/people">"Add your departments, invite people and give them authority."</a>
        </li>
        <li><a href="/rules">"Record who has to sign for each band of amounts."</a></li>
        <li><a href="/stand-ins">"Appoint stand-ins for the days when people are away."</a></li>
      </ol>
    } else {
      <p>"Nobody can sign until the company secretary has recorded some."</p>
    }
  </div>
}
