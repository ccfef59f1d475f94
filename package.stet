stet 56 sha384:658c0ceddce032c2ec93ad0d6c2df790ca35b82e3f3ce2910de0543e517042ed50e513aa28f6096ac7d51be6bb79e9c1

// The sites that the page may load from or send to. It checks each address against this as it runs (stet doc NEEDS, Pages).
limits site
  may connect to self

  // The claims in app.stet let the shortcuts undo and redo, so no control may press one itself.
  only site/src/app may use site/src/commands.press

  // The claims in views/front.stet name today's filters. This also covers one that's added later.
  only site/src/views/returns, site/src/views/cells, site/src/views/grid_input, site/src/views/printout may use site/src/browse.stet except site/src/browse.go_to, site/src/browse.current_row
  only site/src/views/returns may use site/src/views/grid_input.stet, site/src/views/printout.stet

ui site/
