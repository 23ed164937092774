# speakable

Rewrites terse ambulance location messages as words for a station loudspeaker, a line at a time.
