# shortcuts
Writes abstract shortcuts as the keys that a person must really press on their platform and keyboard layout, in symbols, words or speakable text.
