{
  "round": 3,
  "earlier": [
    {
      "plan": {"check":"end_frame"},
      "question": {"rate":"drop_59_94","ask":"length","ending":"excluded","unit":"timecode","early":1860738,"late":2221790},
      "reply": {"answered":{"timecode":{"hours":1,"minutes":40,"seconds":23,"frames":32}}}
    },
    {
      "plan": {"check":"frame_carry"},
      "question": {"rate":"fps_25","ask":"length","ending":"excluded","unit":"timecode","early":710992,"late":896663},
      "reply": {"answered":{"timecode":{"hours":2,"minutes":3,"seconds":46,"frames":21}}}
    }
  ],
  "current": {
    "plan": {"check":"skipped_labels"},
    "question": {"rate":"drop_59_94","ask":"length","ending":"included","unit":"timecode","early":1425030,"late":1867360},
    "reply": "waiting"
  },
  "is_round_over": false,
  "coach": {
    "skills": [
      ["skipped_labels", {"streak":3,"right":7,"slips":0,"needs_programme":false}],
      ["frame_carry", {"streak":3,"right":6,"slips":0,"needs_programme":false}],
      ["end_frame", {"streak":3,"right":6,"slips":0,"needs_programme":false}],
      ["rollover", {"streak":3,"right":4,"slips":0,"needs_programme":false}],
      ["tenth_minute", {"streak":3,"right":3,"slips":0,"needs_programme":false}]
    ],
    "troubles": [],
    "run": 0,
    "programmes": {"right":11,"asked":11}
  }
}
