stet 56 sha384:658c0ceddce032c2ec93ad0d6c2df790ca35b82e3f3ce2910de0543e517042ed50e513aa28f6096ac7d51be6bb79e9c1

// The sites that the page may load from or send to. It checks each address against this as it runs (stet doc NEEDS, Pages).
limits site
  may connect to self

  // These keep the ropes' secret from the views and the prompter, which could otherwise deal the
  // night again, raise the curtain on a copy of the show, or read the save.
  only site/src/rules/show may use site/src/rules/deal.deal
  only site/src/rules/season may use site/src/rules/show.Show.new, site/src/rules/show.Show.play
  only site/src/rules/season may use site/src/rules/show.Show.peek, site/src/rules/show.Show.raise_curtain
  only site/src/rules/season may use site/src/rules/show.Show.as_dealt
  only site/src/game, site/src/saving may use site/src/rules/season.stet
  only site/src/game may use site/src/saving.stet
  only site/src/saving, site/src/orchestra may use Storage, storage.slot, storage.records, json.encode
  nobody may use json.encode_to, json.encode_raw, json.any_encode, json.Writer.put
  nobody may use json.encode_deep, json.encode_deep_to, json.fill, json.fill_raw

ui site/
