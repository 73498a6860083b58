# Teaching the Tray Robots

An HTTP service that chooses which trial drive a restaurant's installer should do next, until every table has a proven way out and back.
