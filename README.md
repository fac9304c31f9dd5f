# Moorings From Deck Stock

An HTTP service on Postgres for a buoy crew. It assembles a mooring from the used chain, rope, connectors and anchors on deck, to suit a site's depth, load and room to swing.
