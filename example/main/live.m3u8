#EXTM3U
#EXT-X-TARGETDURATION:6
#EXT-X-MEDIA-SEQUENCE:700
#EXT-X-PROGRAM-DATE-TIME:2026-05-02T00:00:00Z
#EXTINF:6,
700.ts
#EXT-X-GAP
#EXTINF:6,
701.ts
#EXT-X-CUE-OUT:12
#EXTINF:6,
702.ts
#EXTINF:6,
703.ts
#EXT-X-CUE-IN
#EXT-X-GAP
#EXTINF:6,
704.ts
#EXTINF:6,
705.ts
#EXT-X-ENDLIST
