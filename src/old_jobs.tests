import json
import ./desk { commit }
import ./job { Job }

// An earlier build wrote this, when F5 ignored the marks for feet and inches.
const saved_shark = `
  {"stage":"second_typing","draft":"","tolerance":{"ignores_punctuation":true},
  "hidden":"UmF5IDInIHdpZGUKCg==","paragraphs":[{"tolerance":{"ignores_punctuation":true},"pieces":[
  {"kind":"words","first":"Shark ","second":"Shark ","status":"agreed"},
  {"kind":"words","first":"6' ","second":"6\" ","status":"agreed"},
  {"kind":"words","first":"long\n\n","second":"long\n\n","status":"agreed"}]}]}
  `

test "feet that agreed with inches in an earlier build still do, but not in the next commit" {
  var job = json.decode_saved<Job>(saved_shark)
  commit(edit job, `Ray 2" wide`)
  expect job.report().text == "Shark 6\" long\n\nRay [?1] wide\n"
  expect json.decode_saved<Job>(json.encode(job)) == job
  expect json.decode_saved<Job>(saved_shark.replace("6'", "7'")) fails json.Error { .. }
}
