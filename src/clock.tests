test clock {
  0   => "09:00"
  899 => "23:59"
  900 => "00:00 on day 2"
}
