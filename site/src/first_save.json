{
  "round": 2,
  "earlier": [
    {
      "plan": {"check":"frame_carry"},
      "question": {"rate":"fps_23_976","ask":"end","ending":"included","unit":"timecode","early":390497,"late":390653},
      "reply": {"answered":{"timecode":{"hours":4,"minutes":31,"seconds":17,"frames":5}}}
    },
    {
      "plan": {"check":"end_frame"},
      "question": {"rate":"fps_23_976","ask":"end","ending":"excluded","unit":"timecode","early":286888,"late":287166},
      "reply": "asked_to_see"
    },
    {
      "plan": {"practice":"end_frame"},
      "question": {"rate":"fps_24","ask":"end","ending":"excluded","unit":"frames","early":508815,"late":508819},
      "reply": {"answered":{"timecode":{"hours":5,"minutes":53,"seconds":20,"frames":19}}}
    }
  ],
  "current": {
    "plan": {"practice":"end_frame"},
    "question": {"rate":"fps_25","ask":"length","ending":"included","unit":"frames","early":876668,"late":876680},
    "reply": "waiting"
  },
  "is_round_over": false,
  "coach": {
    "skills": [
      ["skipped_labels", {"streak":3,"right":3,"slips":0}],
      ["frame_carry", {"streak":3,"right":3,"slips":0}],
      ["end_frame", {"streak":1,"right":3,"slips":1}],
      ["rollover", {"streak":2,"right":2,"slips":0}],
      ["tenth_minute", {"streak":3,"right":3,"slips":0}]
    ],
    "troubles": ["end_frame"],
    "run": 2
  }
}
