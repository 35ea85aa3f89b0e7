#EXTM3U
#EXT-X-TARGETDURATION:6
#EXT-X-MEDIA-SEQUENCE:0
#EXT-X-PROGRAM-DATE-TIME:2026-05-02T00:00:00Z
#EXTINF:6,
0.ts
#EXTINF:6,
1.ts
#EXT-X-CUE-OUT:12
#EXTINF:6,
2.ts
#EXTINF:6,
3.ts
#EXT-X-CUE-IN
#EXT-X-GAP
#EXTINF:6,
4.ts
#EXTINF:6,
5.ts
#EXT-X-ENDLIST
