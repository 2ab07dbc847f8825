// The calendar of amounts that nobody could sign for.
import avatar { Avatar }
import icons { Icon }
import time { Date, YearMonth }
import ../../share/days
import ../../share/ethiopian
import ../../src/account
import ../../src/calendar { Day, Month }
import ../../src/contracts { ListedContract }
import ./contract_parts { ContractList, is_stranded }
import ./layout { Heading, Shell }
import ./parts { ShortfallList, StandingGaps }

view CalendarScreen(month: YearMonth? = none) at "/calendar" in Shell {
  live me = await Server.account.me()
  live shown = await Server.calendar.month(month)
  live all_contracts = await Server.contracts.list()
  live due = @all_contracts.filter(it => it.saved.details.period.last.year_month() == @shown.month)

  <Heading
    title="{time.month_names[@shown.month.month - 1]} {@shown.month.year}"
    summary="The amounts that nobody could sign for. Choose a day to see why."
  >
    <div class="row">
      if @shown.month.plus_months(-1) is some(earlier) {
        <a class="button icon" href="/calendar?month={earlier}" aria-label="Previous month">
          <Icon name={icons.chevron_left}/>
        </a>
      }
      <a class="button" href="/calendar">"This month"</a>
      if @shown.month.plus_months(1) is some(later) {
        <a class="button icon" href="/calendar?month={later}" aria-label="Next month">
          <Icon name={icons.chevron_right}/>
        </a>
      }
    </div>
  </Heading>
  <StandingGaps gaps={@shown.standing_gaps}/>
  <MonthGrid month={@shown} due={@due} today={@me.today}/>
  <p class="muted legend">
    "Red days have a gap. The initials are the people who are away. Each contract is on its last day, with a warning sign if it's stranded."
  </p>
  <section>
    <h2>"Gaps that absences leave"</h2>
    if @shown.shortfalls.is_empty() { <p class="empty">"No absence leaves a gap this month."</p> }
    <ShortfallList shortfalls={@shown.shortfalls}/>
  </section>
  if not @due.is_empty() {
    <section>
      <h2>"Contracts whose last day is in this month"</h2>
      <ContractList contracts={@due}/>
    </section>
  }
}

view MonthGrid(month: Month, due: [ListedContract], today: Date) {
  <div class="month">
    for name in ["Mon", "Tue", "Wed", "Thu", "Fri", "Sat", "Sun"] {
      <span class="weekday" aria-hidden="true">{name}</span>
    }
    for _ in 1..month.month.first_day().weekday() { <span class="blank"></span> }
    for day in month.days key day.date.day {
      <DayCell
        day={day}
        due={due.filter(it => it.saved.details.period.last == day.date)}
        is_today={day.date == today}
      />
    }
  </div>
}

view DayCell(day: Day, due: [ListedContract], is_today: Bool) {
  <a
    class="day"
    class.has-gap={not day.gaps.is_empty()}
    href="/?day={day.date}"
    aria-label={spoken(day, due)}
    aria-current={if is_today { "date" }}
  >
    <span class="date">
      <b>"{day.date.day}"</b><small>{ethiopian.from_gregorian(day.date).short_label()}</small>
    </span>
    if not day.gaps.is_empty() { <Icon name={icons.ban} class="gap-mark"/> }
    for gap in day.gaps key gap.low() { <span class="gap">{gap.label()}</span> }
    for contract in due key contract.saved.id {
      <span class="due" class.is-stranded={is_stranded(contract)} data-tip={caption(contract)}>
        <Icon name={if is_stranded(contract) { icons.triangle_alert } else { icons.file_text }}/>
        <span class="caption">{caption(contract)}</span>
      </span>
    }
    <span class="away">
      for i, name in day.away key i {
        <Avatar name={name} class="absentee" data-tip="{name} is away"/>
      }
    </span>
  </a>
}

fn caption(contract: ListedContract) -> Text {
  title = contract.saved.details.title
  if is_stranded(contract) { "Stranded: {title}" } else { title }
}

fn spoken(day: Day, due: [ListedContract]) -> Text {
  gaps = day.gaps.map(gap => ". Nobody can sign: {gap.label()}")
  away = day.away.map(name => ". {name} is away")
  captions = due.map(contract => ". {caption(contract)}, last day to sign")
  "{days.label(day.date)}{gaps.join("")}{captions.join("")}{away.join("")}"
}
