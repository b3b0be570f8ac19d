// The tests count days from the start of March 2027, whose first is a Monday. So 32 is April 1.
pub fn march(day: Int) -> Day { 20_877 + day }

pub fn in_march(numbers: [Int]) -> List<Day> { numbers.map(march) }

expect date_of(march(1)).text() == "2027-03-01"
expect named(march(7)) == "Sun, Mar 7"
expect listed([]) == ""
expect listed([march(4)]) == "Thu, Mar 4"
expect listed(in_march([4, 9])) == "Mar 4 and 9"
expect listed(in_march([30, 31, 33])) == "Mar 30, 31 and Apr 2"
expect is_ascending([1, 2, 5]) and not is_ascending([1, 1]) and not is_ascending([1, 3, 2])
