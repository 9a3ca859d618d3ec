# Scoreboard Preset Library

An HTTP service in which volunteer operators keep sport presets for their venue's scoreboards.
