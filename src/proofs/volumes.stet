// How the number of live codes changes from day to day.
part of volumes

spec fn issued_on(day: Int, volumes: [Volume]) -> Int {
  if 1 <= day <= volumes.size { volumes[day - 1] } else { 0 }
}

proof fn next_day(day: Int, volumes: [Volume], lifetime: Lifetime) {
  claim live_on(day, volumes, lifetime)
    == live_on(day - 1, volumes, lifetime)
      + issued_on(day, volumes)
      - issued_on(day - lifetime, volumes)
}
