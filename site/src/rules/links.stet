// Packs a plan into the part of a link that follows the #, which browsers never send to a server.
import codec
import json
import ./plan { Plan }

pub const prefix = "plan="

pub fn fragment_of(plan: Plan) -> Text {
  claim plan_in(result) is some(opened) and opened.matches(plan)

  "{prefix}{codec.base64_url(json.encode(plan.without_spare_cities()))}"
}

pub fn plan_in(fragment: Str) -> Plan? {
  bytes = try codec.from_base64(try fragment.strip_prefix(prefix))
  json.try_decode<Plan>(try bytes.utf8())
}
