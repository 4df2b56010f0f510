# livechart

Reduces an endless series to the first, last, lowest and highest point in each chart column, so that spikes and gaps survive at any length.
