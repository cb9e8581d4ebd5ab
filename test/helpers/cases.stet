// Cases, as the JSON that submits them.
import json

pub const longest = 100_000

pub fn case_json(property: Str, vector: List<Int>) -> Text {
  "\{\"property\":{property},\"vector\":{json.encode(vector)}}"
}

pub fn limited_json(property: Str, vector: List<Int>, limits: Str) -> Text {
  "\{\"property\":{property},\"vector\":{json.encode(vector)},\"limits\":{limits}}"
}

pub fn sum_under(bound: Int) -> Text { "\{\"name\":\"sum_under_bound\",\"bound\":{bound}}" }

pub fn neighbors_case(vector: List<Int>) -> Text {
  case_json(`{"name":"no_equal_neighbors"}`, vector)
}

pub fn labeled_case(label: Str) -> Text {
  property = json.object().put("name", "no_equal_neighbors")
  json.object().object("property", property).put("vector", [4, 9, 9]).put("label", label).finish()
}

pub fn sevens(count: Size) -> Text { neighbors_case(List.filled(count, 7)) }
