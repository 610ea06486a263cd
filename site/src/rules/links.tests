import ./helpers { plan_of }
import ./plan { Person }
import ./zones { Zone }

test "a link carries any name and any rules to someone who has a plan already" (
  name: Text,
  zone: Zone,
) {
  var sent = plan_of(:night_handover), kept = plan_of(:out_of_step)
  sent.set_city("Near {name}", zone)
  sent.set_city("London", zone)
  sent.set_city("Berlin", zone)
  sent.set_person(0, Person { ..sent.people[0], name, city: "Near {name}" })

  kept.adopt(plan_in(fragment_of(sent)) else panic("the link was refused"))
  expect kept.call == sent.call and kept.people == sent.people
  expect kept.zone_of("Near {name}") == zone and kept.zone_of("London") == zone
  expect kept.zone_of("Berlin") == plan_of(:out_of_step).zone_of("Berlin")
}

test "a link that was altered to hold an impossible plan is refused" {
  text = json.encode(plan_of(:night_handover).without_spare_cities())
  expect plan_in("{prefix}{codec.base64_url(text)}") is not none

  (sound, altered) = each(
    (`"anchor":"London"`, `"anchor":"Paris"`),
    (`"city":"Chicago"`, `"city":"Paris"`),
    (`"UTC":{"standard":0`, `"UTC":{"standard":60`),
    (`"standard":345`, `"standard":841`),
    (`"length":60`, `"length":0`),
    (`"first":`, `"first":-`),
    (`"month":11`, `"month":3`),
  )
  expect plan_in("{prefix}{codec.base64_url(text.replace(sound, altered))}") is none
}
