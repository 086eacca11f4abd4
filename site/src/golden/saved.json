{"sheets":{"kitchen-1":{"columns":[[0,1,2,3,4,5],[5,1,2,3,4,0],[3,2,1,5,4,0],[1,5,4,0,2,3],[2,3,4,0,1,5]],"calls":[{"chosen":"corners","crossed_out":[]},{"chosen":"star","crossed_out":[]},{"chosen":"willow","crossed_out":[]},{"chosen":"reel","crossed_out":[]}],"was_solved":true},"wedding-3":{"columns":[[0,1,2,3,4,5,6,7],[null,null,null,null,null,null,7,null],[null,null,null,null,null,null,null,null],[null,null,null,null,null,null,null,null],[null,null,null,null,null,null,null,null],[3,2,7,6,0,1,4,5]],"calls":[{"crossed_out":[]},{"crossed_out":["arch"]},{"crossed_out":[]},{"crossed_out":[]},{"crossed_out":[]}],"was_solved":false}},"latest":{"evening":"wedding","number":3}}
