// The sea spends this many years at each height in turn.
fn after(spells: [(Int, Height)]) -> Stands {
  var stands = Stands()
  for (years, height) in spells {
    for _ in 0..years { stands.pass_year(height) }
  }

  stands
}

test "a stand takes 300 years, and then counts from its first year to its last" {
  expect after([(10, 9000), (299, 100)]).height_in(200) is none
  stands = after([(10, 9000), (300, 100), (10, 9000)])
  expect stands.height_in(11) == 100 and stands.height_in(310) == 100
  expect stands.height_in(each(0, 10, 311, 321)) is none
}

test "the sea may wander by half a meter during a stand, and no more" {
  expect after([(100, 350), (100, 100), (100, 600)]).height_in(300) == 600
  expect after([(100, 350), (100, 100), (100, 601)]).height_in(150) is none
}

test "one year elsewhere breaks a stand" {
  expect after([(200, 100), (1, 700), (200, 100)]).height_in(each(200, 202)) is none
}

test "looking back, a stand isn't one until its 300th year" {
  stands = after([(10, 9000), (400, 100)])
  expect stands.as_of(309) == after([(10, 9000), (299, 100)])
  expect stands.as_of(309).height_in(200) is none and stands.as_of(310).height_in(200) == 100
}

test "the spans cover just the years that are in a stand" {
  stands = after([(10, 9000), (300, 100), (400, 2000), (200, 2400), (200, 2800), (299, 100)])
  expect stands.spans() == [Span { first: 11, last: 310 }, Span { first: 311, last: 1110 }]
  for year in 0..1500 {
    is_marked = stands.spans().any(span => span.first <= year <= span.last)
    expect is_marked == (stands.height_in(year) is not none)
  }
}
