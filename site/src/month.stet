// The pieces of a calendar that's laid out by the month.
import icons { Icon }
import locale
import time
import ../../share/days { Day, date_of, weekday_name }

// The first day of the month that's `offset` months after the one that has `day`.
pub fn month_start(day: Day, offset: Int) -> time.Date {
  first = date_of(day).with_day(1)
  first.plus_months(offset) else first
}

pub view Month(first: time.Date, is_list_on_phone: Bool = false, cell: view(Day)) {
  live start = first.day_number()
  live monday = first.monday().day_number()

  <div class="month">
    <h3>{locale.date(first, :month_and_year)}</h3>
    <div class="grid" class.as-list={is_list_on_phone}>
      for day in @monday..@monday + 7 { <small aria-hidden="true">{weekday_name(day)}</small> }
      for _ in @monday..@start { <span></span> }
      for day in @start..@start + time.days_in_month(first.year, first.month) { cell(day) }
    </div>
  </div>
}

pub view MonthButtons(edit offset: Int) {
  <div class="row">
    <button class="icon" aria-label="Earlier month" on.click={@offset -= 1}>
      <Icon name={icons.chevron_left}/>
    </button>
    <button disabled={@offset == 0} on.click={@offset = 0}>"Today"</button>
    <button class="icon" aria-label="Later month" on.click={@offset += 1}>
      <Icon name={icons.chevron_right}/>
    </button>
  </div>
}
