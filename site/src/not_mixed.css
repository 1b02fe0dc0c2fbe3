.set-aside li { --tile-size: 1.9rem; align-items: center; overflow-wrap: anywhere }
