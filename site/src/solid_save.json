{
  "round": 2,
  "earlier": [
    {
      "plan": {"check":"frame_carry"},
      "question": {"rate":"fps_23_976","ask":"end","ending":"included","unit":"timecode","early":390497,"late":390653},
      "reply": {"answered":{"timecode":{"hours":4,"minutes":31,"seconds":17,"frames":5}}}
    },
    {
      "plan": {"check":"end_frame"},
      "question": {"rate":"fps_23_976","ask":"end","ending":"excluded","unit":"timecode","early":286888,"late":287166},
      "reply": {"answered":{"timecode":{"hours":3,"minutes":19,"seconds":25,"frames":6}}}
    },
    {
      "plan": {"check":"rollover"},
      "question": {"rate":"fps_29_97","ask":"length","ending":"included","unit":"timecode","early":1248772,"late":1249871},
      "reply": {"answered":{"timecode":{"hours":0,"minutes":0,"seconds":36,"frames":20}}}
    }
  ],
  "current": {
    "plan": {"check":"skipped_labels"},
    "question": {"rate":"drop_59_94","ask":"end","ending":"included","unit":"frames","early":1729848,"late":1729891},
    "reply": "waiting"
  },
  "is_round_over": false,
  "coach": {
    "skills": [
      ["skipped_labels", {"streak":3,"right":3,"slips":0}],
      ["frame_carry", {"streak":3,"right":3,"slips":0}],
      ["end_frame", {"streak":3,"right":3,"slips":0}],
      ["rollover", {"streak":3,"right":3,"slips":0}],
      ["tenth_minute", {"streak":3,"right":3,"slips":0}]
    ],
    "troubles": [],
    "run": 0
  }
}
