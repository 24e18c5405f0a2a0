stet 55 sha384:26ddffcae810c9e652173bd82c143449b901fbec22662ef3d37be99e9c436ea6b13803723d2f2c6d0cbd96cded67af8a

// All that this program may access. If its code needs more, stet check says what to add.
limits src/main.stet
  may read $--config, whose-turn.json
  may edit $HOME/.cache/whose-turn, $LOCALAPPDATA/whose-turn, $XDG_CACHE_HOME/whose-turn
  may edit $HOME/.local/state/whose-turn, $XDG_STATE_HOME/whose-turn
  may connect to $GITHUB_API_URL with GITHUB_TOKEN, api.github.com:443 with GITHUB_TOKEN
  only src/api may use network
