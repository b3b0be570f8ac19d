// A proposal follows the calendar, so a build's dates can change when nobody has touched it.
