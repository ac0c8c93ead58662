# cuts
Finds the global moments that could have existed in the logs of several processes that exchange messages.
