import ./playing { hold_for, monday, played, thursday }

fn news_over(edit supper: Supper, ticks: Int) -> List<News> {
  var all = List<News>()
  for _ in 0..ticks {
    before = copy supper
    supper.tick()
    all.append(between(before, supper))
  }

  all
}

test "a pour is reported, then each ladleful as it lands, and a bowl only when it fills" {
  var supper = played(monday, [[2], [2]])
  hold_for(edit supper, 3)
  before = copy supper
  supper.release()
  expect between(before, supper) == [:poured(3)]
  expect news_over(edit supper, 600)
    == [:landed(:bowl(:cat), 0), :filled(:cat), :landed(:bowl(:owl), 0), :landed(:bowl(:mouse), 0)]
}

test "a lid that's held too long is reported to rattle many times, and then to blow off once" {
  var supper = Supper(monday)
  supper.press()
  news = news_over(edit supper, 300)
  expect news.count(it => it is :frothed(_)) == 13
  expect news.filter(it => it is :rattled | :blew_off)
    == List.filled(15, News.rattled) + [:blew_off]
  expect news.last() == :landed(:rafters, 13)
}

test "an overtaking is reported once" {
  var supper = Supper(thursday)
  hold_for(edit supper, 4)
  supper.release()
  hold_for(edit supper, 10)
  supper.release()
  expect news_over(edit supper, 600).count(it => it is :overtook(_)) == 1
}
