{
  "corridor": "Mill Road",
  "sites": [
    {
      "id": "oak",
      "name": "Mill Road & Oak Avenue",
      "legs": {"north": "Oak Avenue", "east": "Mill Road", "south": "Oak Avenue", "west": "Mill Road"},
      "banned": [{"from": "east", "turn": "left"}]
    },
    {
      "id": "elm",
      "name": "Mill Road & Elm Street",
      "legs": {"east": "Mill Road", "south": "Elm Street", "west": "Mill Road"}
    },
    {
      "id": "quay",
      "name": "Mill Road & Quay Lane",
      "legs": {"north": "Quay Lane", "east": "Mill Road", "south": "Quay Lane", "west": "Mill Road"},
      "entry_only": ["north"],
      "exit_only": ["south"]
    }
  ],
  "links": [
    {"from": {"site": "oak", "leg": "east"}, "to": {"site": "elm", "leg": "west"}},
    {"from": {"site": "elm", "leg": "east"}, "to": {"site": "quay", "leg": "west"}}
  ]
}
