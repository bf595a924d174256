.stray-edge { flex-wrap: wrap; align-items: center; overflow-wrap: anywhere }
.stray-edge span { flex: 1 1 14rem }
